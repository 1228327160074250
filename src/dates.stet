// Days as a clerk types them. This is the only module that reads the clock.
import system
import time { Date }
import zone

const not_a_day = "has to be a date such as 2026-12-20, or today"

// The machine's local date.
fn today() -> Date { zone.local(system.time_zone()).to_local(Clock.now()).date }

// The clock has been read, and it was this day or a later one.
pub spec fn is_by_today(date: Date) -> Bool {
  any today() returned now { date <= now }
}

pub type Day = today | on(Date)

pub Day is Shown {
  fn text(self) -> Text {
    if self is :on(date) { "{date}" } else { "today" }
  }
}

pub Day is FromText {
  misfit = not_a_day

  fn read(text: Str) -> Day? {
    if text == "today" { :today } else { :on(try Date.parse(text)) }
  }
}

pub fn Day.date(self) -> Date {
  match self {
    :today => today()
    :on(date) => date
  }
}

pub fn Day.is_after_today(self) -> Bool { self is :on(date) and date > today() }

// A case's date, which is cleared by typing an empty one.
pub data TypedDate { day: Day? = none }

pub TypedDate is Shown {
  fn text(self) -> Text {
    if @day is some(day) { "{day}" } else { "" }
  }
}

pub TypedDate is FromText {
  misfit = not_a_day

  fn read(text: Str) -> TypedDate? {
    if text.is_empty() { TypedDate {} } else { TypedDate { day: try Day.read(text) } }
  }
}

pub fn TypedDate.date(self) -> Date? { @day?.date() }
