// Times as the technician's wristwatch shows them, on the 24-hour clock.
type Hour = Int where 0 <= it < 24
type Minute = Int where 0 <= it < 60

pub data TimeOfDay { hour: Hour, minute: Minute }

pub TimeOfDay is Shown {
  fn text(self) -> Text { "{@hour.zero_pad(2)}:{@minute.zero_pad(2)}" }
}

pub TimeOfDay is FromText {
  misfit = "must be a time of day from 00:00 to 23:59"

  fn read(text: Str) -> TimeOfDay? {
    (hour, some(minute)) = text.cut(':') else return none
    if hour.size != 2 or minute.size != 2 { return none }
    TimeOfDay {
      hour: try Hour.of(try hour.parse_digits(10)),
      minute: try Minute.of(try minute.parse_digits(10)),
    }
  }
}

// The time this many minutes later, and how many calendar days later that is.
fn TimeOfDay.after(self, minutes: Size) -> (TimeOfDay, Size) {
  claim (result.1 * 24 + result.0.hour) * 60 + result.0.minute == @hour * 60 + @minute + minutes

  total = @hour * 60 + @minute + minutes
  (TimeOfDay { hour: total / 60 % 24, minute: total % 60 }, total / 60 / 24)
}

pub fn TimeOfDay.text_after(self, minutes: Size) -> Text {
  (time, days) = @after(minutes)
  if days == 0 { "{time}" } else { "{time}+{days}" }
}
