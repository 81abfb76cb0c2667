test "two digits, a colon and two digits are read, from 00:00 to 23:59" {
  for hour in 0..100 {
    for minute in 0..100 {
      found = TimeOfDay.read("{hour / 10}{hour % 10}:{minute / 10}{minute % 10}")
      expect found == if hour <= 23 and minute <= 59 { TimeOfDay { hour, minute } } else { none }
    }
  }
}

test "no other way of writing a time is read" {
  wrong_shape = ["", ":", "7:05", "07:5", "007:05", "07:005", "0705", "07.05", "07:05:00", "07::5"]
  not_digits = ["+7:05", "-0:05", "07:+5", " 7:05", "07:5 ", "0a:05", "1_:05", "٧:05"]
  for text in wrong_shape { expect TimeOfDay.read(text) is none }
  for text in not_digits { expect TimeOfDay.read(text) is none }
  for text in [" 07:05", "07:05\n", "07:05+1", "07:05pm"] { expect TimeOfDay.read(text) is none }
}

test "days are counted by the calendar, and not by 24 hours from the fault" {
  late = TimeOfDay { hour: 23, minute: 49 }
  expect [0, 10, 11, 1440, 1450, 1451].map(minutes => late.text_after(minutes))
    == ["23:49", "23:59", "00:00+1", "23:49+1", "23:59+1", "00:00+2"]

  midnight = TimeOfDay { hour: 0, minute: 0 }
  expect [0, 1439, 1440, 8760 * 60].map(minutes => midnight.text_after(minutes))
    == ["00:00", "23:59", "00:00+1", "00:00+365"]
}
