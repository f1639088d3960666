// A bytecode machine that runs a program far larger than its code memory.
//
// Make a Program with a Builder, and run it on a Machine, which loads each procedure into a ring
// when it's needed. A Trial suggests procedures to pin in place.

pub module

import ./bytecode
import ./instruction
import ./loader
import ./machine
import ./meaning
import ./processor
import ./program
import ./trial

// Building a program.
pub type Builder = program.Builder
pub type Program = program.Program
pub type Instruction = instruction.Instruction
pub type Register = instruction.Register
pub type Comparison = instruction.Comparison
pub type BuildError = program.BuildError
pub type BuildProblem = program.BuildProblem
pub type Flaw = bytecode.Flaw

// Running it.
pub type Machine = machine.Machine
pub type Refusal = machine.Refusal
pub type Devices = processor.Devices
pub type Limits = machine.Limits
pub type RunError = machine.RunError
pub type FaultReason = processor.FaultReason

// Giving it keys.
pub type Progress = machine.Progress
pub type NotWaiting = machine.NotWaiting

// Seeing what was loaded.
pub type Stats = loader.Stats
pub type Resident = machine.Resident

// Choosing pins.
pub type Trial = trial.Trial
pub type Advice = trial.Advice

// Code that uses the package never needs these, and they're never built. A Machine's claims
// describe its runs with them, so Stet requires them to be exported. Your own claims may use them
// too.
pub type Checkpoint = meaning.Checkpoint
pub type Ending = meaning.Ending
pub type Place = meaning.Place
pub type State = meaning.State
