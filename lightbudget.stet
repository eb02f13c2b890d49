// The library, as other projects see it. Each type brings its public fields and methods with it.

pub module

import ./src/budget
import ./src/collection
import ./src/light
import ./src/offers
import ./src/overruns
import ./src/windows

pub type Collection = collection.Collection
pub type CollectionMistake = collection.CollectionMistake
pub type ExhibitionAdvice = collection.ExhibitionAdvice
pub type ExhibitionRefusal = collection.ExhibitionRefusal

pub type Advice = budget.Advice
pub type Budget = budget.Budget
pub type Entry = budget.Entry
pub type Judgment = budget.Judgment
pub type Kind = budget.Kind
pub type Mistake = budget.Mistake
pub type Refusal = budget.Refusal
pub type Risk = budget.Risk

pub type Offers = offers.Offers
pub type Fit = overruns.Fit
pub type Overrun = overruns.Overrun
pub type Window = windows.Window

pub type Allowance = light.Allowance
pub type Exposure = light.Exposure
pub type Lighting = light.Lighting
pub type Period = light.Period
pub type WindowDays = light.WindowDays
pub type Lux = light.Lux
pub type DailyHours = light.DailyHours
pub type LuxHours = light.LuxHours
pub type AnyLux = light.AnyLux
pub type AnyHours = light.AnyHours
pub type AnyLuxHours = light.AnyLuxHours
