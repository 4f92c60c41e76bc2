// Check characters for ticket numbers, by Damm's method.

pub module

import ./src/quasigroup

pub type Table = quasigroup.Table
pub type Flaw = quasigroup.Flaw
