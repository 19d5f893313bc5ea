// Takes a fermenter through a temperature profile, by switching a heater and a cooler.

pub module

must be proved
must not panic

import ./profile
import ./units

pub type Tenths = units.Tenths
pub type Span = units.Span
pub type Step = profile.Step
