// The state of the interface, and what the trainee can do to it.
import ./calendar { hour }
import ./controls { Control, Turn }
import ./last_try { LastTry }
import ./practice { Practice }
import ./report
import ./town { Seed }

// The plant and its picture move on once a beat.
pub const beat = 100ms

pub table Speed | minutes_a_beat: Size | title: Str {
  slow          | 1                    | "10 min/s"
  usual         | 2                    | "20 min/s"
  fast          | 6                    | "1 h/s"
  fastest       | 24                   | "4 h/s"
}

pub type Page = plant | trends | reports
pub type Dialog = briefing | restart | go_back(shift: Size) | quit

// The farthest zoom fits a fortnight on the smallest screen.
pub table Zoom | minutes_a_column: Int | minutes_a_tick: Int {
  hours        | 15                    | 3 * hour
  days         | hour                  | 12 * hour
  weeks        | 6 * hour              | 48 * hour
}

pub data App {
  practice: Practice,
  page: Page = :plant,
  dialog: Dialog? = :briefing,
  zoom: Zoom = :hours,
  selected: Control = :air,
  speed: Speed = :usual,
  is_paused: Bool = false,
  beats: Size = 0,
  // With none, the reports page follows the latest shift.
  earlier_report: Size? = none,
  last_try: LastTry? = none,
  shows_differences: Bool = false,
  times_gone_back: Size = 0,
}

pub fn App.new(seed: Seed) -> App { App { practice: Practice.new(seed) } }

pub fn App.restart(edit self) { self = App { ..App.new(@practice.seed), dialog: none } }

// Goes back to the start of the finished shift that has this position.
pub fn App.go_back(edit self, shift: Size) {
  require shift < @practice.reports.size

  spec before = old @practice
  claim @practice.now == report.shift_start(shift) and @practice.reports.size == shift
  claim @practice.follows(before) and @practice.keeps_books_of(before)
  claim @practice.tanker() is :ready
  claim @page is :plant and @is_paused and @speed == old @speed and @zoom == old @zoom

  // What I left becomes the last try, unless no minute has run since I last went back.
  claim @last_try is some(kept)
    and kept.first_shift == shift
    and if old @last_try is some(last) and before.now == report.shift_start(last.first_shift) {
      identical(kept.left.value, last.left.value)
    } else {
      identical(kept.left.value, before)
    }

  left = if @last_try is some(last) and last.went_back_to() == @practice.now {
    last.left
  } else {
    Frozen.of(@practice)
  }

  @practice = @practice.as_it_was(@practice.reports[shift].start)
  @last_try = LastTry.new(left, @practice)
  @times_gone_back += 1
  @page = :plant
  @dialog = none
  @is_paused = true
  @earlier_report = none
}

pub fn App.has_work_to_lose(self) -> Bool {
  not @practice.reports.is_empty() or @last_try is not none
}

pub fn App.is_running(self) -> Bool { not @is_paused and @dialog is none }

spec fn is_same_try(after: LastTry?, before: LastTry?) -> Bool {
  was = before else return after is none
  after is some(kept)
    and identical(kept.left.value, was.left.value)
    and kept.first_shift == was.first_shift
}

pub fn App.run_beat(edit self) {
  claim if old @is_paused or old @dialog is not none { identical(self, old self) }
  claim if not old @is_paused and old @dialog is none {
    @practice.now == old @practice.now + (old @speed).minutes_a_beat
  }

  // Only the trainee moves the controls or calls the tanker, and the weather stays as it was
  // chosen.
  claim @practice.controls == old @practice.controls and @practice.seed == old @practice.seed
  claim if @practice.is_tanker_called { old @practice.is_tanker_called }
  claim is_same_try(@last_try, old @last_try)

  if not @is_running() { return }
  @beats += 1
  @run(@speed.minutes_a_beat)
}

pub fn App.run(edit self, minutes: Size) {
  claim is_same_try(@last_try, old @last_try)

  @practice.run(minutes)
  if edit @last_try is some(last) { last.keep_up(@practice.now) }
}

pub fn App.turn(edit self, control: Control, turn: Turn) {
  claim identical(@last_try, old @last_try)

  @selected = control
  @practice.turn(control, turn)
}

pub fn App.call_tanker(edit self) {
  claim identical(@last_try, old @last_try)

  @practice.call_tanker()
}

pub fn App.next_page(edit self) { @page = Page.all[(Int(@page) + 1) % Page.all.size] }

pub fn App.next_zoom(edit self) { @zoom = Zoom.all[(Int(@zoom) + 1) % Zoom.all.size] }

pub fn App.switch_trends(edit self) {
  if @last_try is not none { @shows_differences = not @shows_differences }
}

// The position of the report to show, if any shift has finished.
pub fn App.chosen_report(self) -> Size? { @earlier_report else Size.of(@practice.reports.size - 1) }

pub fn App.choose_report(edit self, at: Size) {
  @earlier_report = if at < @practice.reports.size - 1 { at } else { none }
}

// These two stop at the ends of their lists.
pub fn App.move_selection(edit self, by: Int) {
  @selected = Control.all.get(Int(@selected) + by) else @selected
}

pub fn App.change_speed(edit self, by: Int) { @speed = Speed.all.get(Int(@speed) + by) else @speed }
