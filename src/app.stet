// What the technician is looking at. This module knows nothing about the terminal.
import ./feed { Feed }
import ./report { Report }
import ./street { Street }
import ./survey { Period }
import ./tail { News }

const window_minutes = 30

pub type App {
  pub readonly street: Street,
  pub readonly log: Feed,
  // It's none until something has been recorded.
  pub readonly report: Report? = none,
  pub readonly selected: Size = 0,
  pub readonly is_loading: Bool = true,
  // Why the log couldn't be read at the last try.
  pub readonly read_error: Text? = none,
}

pub fn App.new(take layout: Street) -> App { App { log: Feed.new(layout), street: layout } }

pub fn App.receive(edit self, news: News) {
  @read_error = none
  match news {
    :added(bytes, has_more) => {
      @is_loading = has_more
      if bytes.is_empty() { return }
      @log.push(bytes, @street)
    }
    :replaced => (@log, @is_loading) = (Feed.new(@street), true)
  }

  @refresh()
}

pub fn App.note_read_error(edit self, take message: Text) {
  (@read_error, @is_loading) = (message, false)
}

pub fn App.select(edit self, junction: Size) {
  require junction < @street.junctions.size

  @selected = junction
}

fn App.refresh(edit self) {
  @report = @log.kept.span.map(((_, latest)) => {
    Report.new(@log.kept, @street, Period { from: latest - window_minutes * 60_000, to: latest })
  })
}
