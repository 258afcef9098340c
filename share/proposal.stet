// What a lead asks the writers to choose between. A form shows the message after each `where`.

pub type Side = a | b

pub table Side.opposite(self) -> Side {
  :a => :b
  :b => :a
}

claim every side: Side { side.opposite() != side }

pub type Question = Text
  where not it.is_blank() and it.char_count() <= 200, "Ask a question of up to 200 characters."

pub type OptionName = Text
  where not it.is_blank() and it.char_count() <= 80, "Name the option in up to 80 characters."

pub type Prose = Text where it.char_count() <= 4_000, "Keep this to 4,000 characters."

pub data PlotOption { name: OptionName, pitch: Prose = "" }

pub data Proposal { question: Question, background: Prose = "", a: PlotOption, b: PlotOption }

pub fn Proposal.option(self, side: Side) -> read PlotOption {
  match side {
    :a => @a
    :b => @b
  }
}
