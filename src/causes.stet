// The causes of delay that the terms name, whichever term names them.
part of laytime

// What the terms can say of a cause.
pub table Treatment | description: Str {
  excepted          | "is an agreed exception"
  half_time         | "counts as half time"
  excused           | "is excused under the pumping warranty"
}

pub data AgreedCause { name: Name, treatment: Treatment }

// The strongest terms come first, so a cause that's in several lists is first found under that one.
pub fn Terms.causes(self) -> List<AgreedCause> {
  claim every name: Name {
    (any cause in result { cause.name == name }) == lists_cause(self, name)
  }

  claim every delay: Delay {
    (any cause in result { delay.has_cause(cause.name) }) == is_named(self, delay)
  }

  excused = @pumping?.excused else []
  @exceptions.map(term => AgreedCause { name: term.cause, treatment: :excepted })
    + @half_time.map(term => AgreedCause { name: term.cause, treatment: :half_time })
    + excused.map(name => AgreedCause { name, treatment: :excused })
}

pub fn treatment_of(delay: Delay, causes: [AgreedCause]) -> Treatment? {
  claim (result is not none) == any cause in causes { delay.has_cause(cause.name) }

  causes.first_where(cause => delay.has_cause(cause.name))?.treatment
}

pub fn Terms.half_time_causes(self) -> List<Name> { @half_time.map(term => term.cause) }
