// A round's steps, numbered in the order that they're played.
import ../rules/average { Run }
import ./chips { Tags, Terms }
import ./exchange_form { EditButton }
import ./words { whole_number }

pub view StepList(runs: [Run]) {
  <ol class="steps">
    for run in runs key run.exchange.id {
      <li>
        <div>
          <div class="row">
            <b class="step">"{whole_number(run.batches)} × {run.exchange.name}"</b>
            <Tags exchange={run.exchange}/>
            <EditButton id={run.exchange.id}/>
          </div>
          <Terms exchange={run.exchange}/>
        </div>
      </li>
    }
  </ol>
}
