// The commands that open, save or replace the whole economy.
import browser
import widgets/dialog
import widgets/toasts
import ./project
import ./rules/economy { Economy }
import ./rules/economy_file
import ./rules/exchange { Exchange }
import ./rules/sample
import ./rules/trail { Trail }

pub live is_sample = project.game == sample.economy()

// Undo is forgotten at a reload, so this asks before it replaces any work of the designer's own.
pub action replace_with(economy: Economy) {
  skip if running

  has_work = not @is_sample and not project.game.items.is_empty()
  detail = "To keep the one that's open, download it first."
  if has_work
      and not await dialog.confirm("Replace this economy?", detail: detail, accept: "Replace") {
    return
  }

  project.change(it => {
    it.economy = economy
    it.trail = Trail {}
  })
}

pub action open_file(file: File) {
  queue if running

  text = (await Files.read_text(file)) else return refuse_file("it couldn't be read as UTF-8 text")
  economy = economy_file.parse(text) catch problem { return refuse_file(problem.reason) }
  replace_with(economy)
}

fn refuse_file(reason: Str) {
  toasts.show("That file wasn't opened: {reason}.", kind: :error, duration: 15s)
}

pub fn download() {
  Files.download(File([economy_file.write(project.game)], "economy.json"))
}

// Work that can't be read may still be mended by hand.
pub fn download_saved_text() {
  if project.saved_text() is some(text) { Files.download(File([text], "unreadable-work.txt")) }
}

pub fn mark_shipped() {
  shipped = project.game.exchanges.map(exchange => Exchange { ..exchange, is_new: false })
  project.change(it => {
    for exchange in shipped { it.economy.put_exchange(exchange) }
  })
}
