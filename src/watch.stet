// Tells the screen when the area's file needs another look. A timer in the view would be simpler,
// but each beat of one works out every time again, which would hold up the keys on a large area.
import tasks
import ./store { Store }

// How soon a change from outside is noticed.
const interval = 500ms

// The screen is drawn again when this is woken.
pub const news = tasks.Notify.new()

pub shared port Watch = Lookout { set_expected, report, take_news }

// `expected` is what the store last saw in the file.
pub type Lookout { expected: List<u8>? = none, has_news: Bool = false }

pub fn Lookout.new() -> Lookout { Lookout {} }

fn Lookout.set_expected(edit self, take contents: List<u8>?) { @expected = contents }

fn Lookout.report(edit self, contents: List<u8>?) {
  @has_news = contents != @expected
  if @has_news { news.wake_all() }
}

fn Lookout.take_news(edit self) -> Bool { replace(edit @has_news, false) }

// Reads the file again and again, until it's canceled.
pub fn run(path: Path) {
  while tasks.sleep(interval) is :woke {
    // A file that can't be read isn't known to have changed, or to have been put back.
    Watch.report(store.read(path) catch _ { continue })
  }
}

// Has the store look at the file if `run` has found something new there. What `run` read can't be
// used for that, since a save may have come since.
pub fn catch_up(path: Path, edit kept: Store) {
  // If this fails, `run` finds the same difference again.
  if Watch.take_news() {
    _ = kept.look(path) catch _ {}
  }

  Watch.set_expected(kept.last_seen)
}
