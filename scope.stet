// Which editions an edit reaches.

part of variants

// The editions that an edit should reach. "Here" is the one that it's made through.
pub type Scope = only_here | here_and(Condition) | everywhere

fn Scope.suits(self, options: Options) -> Bool {
  if self is :here_and(condition) { condition.options == options } else { true }
}

fn Scope.editions(self, through: Configuration) -> Frozen<EditionSet> {
  require @suits(through.options)
  claim every edition: Size { result.has(edition) == @reaches(through, edition) }
  claim every edition: Size {
    if result.has(edition) { edition < through.options.configuration_count() }
  }

  claim result.has(through.number)

  match self {
    :only_here => through.exactly().editions
    :here_and(condition) => through.exactly().or_else(condition).editions
    :everywhere => through.options.always().editions
  }
}

// Whether an edition is in scope, for an edit that is made through this configuration.
pub spec fn Scope.reaches(self, through: Configuration, edition: Size) -> Bool {
  match self {
    :only_here => edition == through.number
    :here_and(condition) => edition == through.number or condition.editions.has(edition)
    :everywhere => edition < through.options.configuration_count()
  }
}
