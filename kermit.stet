// Runs both ends of a Kermit file transfer. The caller keeps the port, the files and the clock.

pub module

// A panic would abort the caller in the middle of a rescue.
must not panic

import ./src/packets
import ./src/receiver
import ./src/sender
import ./src/settings
import ./src/steps

pub type Sender = sender.Sender
pub type Refusal = sender.Refusal
pub type Receiver = receiver.Receiver
pub type FileCounts = receiver.FileCounts

pub type Settings = settings.Settings
pub type PacketLength = settings.PacketLength
pub type Seconds = settings.Seconds
pub type EighthBit = settings.EighthBit
pub type TwoCopies = settings.TwoCopies
pub type Check = packets.Check
pub type Digit = packets.Digit
pub type ControlCharacter = packets.ControlCharacter

pub type Event = steps.Event
pub type Step = steps.Step
pub type FileAction = steps.FileAction
pub type Status = steps.Status
pub type Problem = steps.Problem

// Settings to start from, since C doesn't fill in a record's defaults.
export fn default_settings() -> Settings { Settings {} }
