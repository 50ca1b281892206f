// The kinds of text that people enter. A form shows the message that follows each `where`.

pub type Filled = Text where not it.is_blank(), "Enter something here."

pub type Line = Filled where it.char_count() <= 100, "Enter up to 100 characters."

pub type Remark = Text where it.char_count() <= 1_000, "Keep this to 1,000 characters."

pub type Message = Text
  where not it.is_blank() and it.char_count() <= 2_000,
    "Write something, in up to 2,000 characters."
