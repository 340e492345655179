// One list with many editions. Each item is present only under certain settings of some yes-or-no
// options, and the list is read and edited by position through any one configuration.

pub module

import scan
import ./conditions

pub type Options = conditions.Options
pub type OptionError = conditions.OptionError
pub type Configuration = conditions.Configuration
pub type Condition = conditions.Condition
pub type ParseError = scan.ParseError
