// Chooses starting offsets for repeating jobs, so that their combined load stays flat and the jobs
// that are already placed keep their places.

pub module

import ./job

pub type Load = job.Load

pub type Ticks = job.Ticks

pub type Job = job.Job
pub type Offsets = job.Offsets
pub type InvalidJob = job.InvalidJob
pub type Flaw = job.Flaw
