// Slow work goes to another core, so that the page never waits for it.
import worker

// A browser that can't start the worker does the work on the page after all.
pub fn run<R: Owned + Copy>(work: pure fn() -> R uses nothing) -> R {
  (await worker.run(work)) else work()
}
