// The number that an option takes. It may have commas, as the counts that the program prints do.

must not panic

pub type OptionNumber = distinct Int

// The only commas allowed are those that the number would be printed with.
fn parse(text: Str) -> Int {
  number = text.bytes.filter(byte => byte != ',').utf8_lossy().parse_int()
  if text.has(',') and (number < 1 or text != number.with_commas()) { fail ParseError.malformed }
  number
}

pub OptionNumber is Shown {
  fn text(self) -> Text { "{Int(self)}" }
}

pub OptionNumber is FromText {
  misfit = "has to be an integer"

  fn read(text: Str) -> OptionNumber? {
    claim if result is some(count) and text.has(',') {
      count >= 1 and text == Int(count).with_commas()
    }

    OptionNumber(parse(text) catch _ { return none })
  }
}

// Says why `read` refuses this text.
pub fn OptionNumber.complaint(text: Str) -> Text {
  _ = parse(text) catch e {
    if e is :too_large { return "is out of range" }
  }

  OptionNumber.misfit
}

// Any count that's printed, with its commas or without, reads back as that number.
pub proof fn reads_back(count: Int) {
  require 1 <= count <= Int.max_value()
  claim OptionNumber.read(count.with_commas()) == OptionNumber(count)
  claim OptionNumber.read("{count}") == OptionNumber(count)

  decimal_without_commas(count)
}
