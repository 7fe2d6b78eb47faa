// A file system that keeps working with no link, and later replays its changes ashore and fetches
// the shore's.
//
//     var ship = shore.launch()
//     ship.apply(:save("menu.txt", "Fish stew"))
//     ship.catch_up()
//     _ = ship.replay(edit shore)
//     for conflict in ship.take_conflicts() { Console.print("{conflict}") }

pub module

import ./core/change
import ./core/conflict
import ./core/contents
import ./core/log
import ./core/operation
import ./core/packet
import ./core/plan
import ./core/ship
import ./core/shore
import ./core/volume

// The two ends.
pub type Ship = ship.Ship
pub type Shore = shore.Shore

// Editing and reading files.
pub type Operation = operation.Operation
pub type Volume = volume.Volume
pub type Contents = contents.Contents
pub type Item = volume.Item
pub type Kind = volume.Kind
pub type PathError = volume.PathError
pub type PathProblem = volume.PathProblem

// Replaying the log.
pub type Backlog = log.Backlog
pub type PacketSize = packet.PacketSize
pub type Traffic = ship.Traffic
pub type LinkError = packet.LinkError
pub type RefreshError = ship.RefreshError

// What comes back.
pub type Conflict = conflict.Conflict
pub type Attempt = plan.Attempt
pub type Reason = change.Reason
pub type Ashore = conflict.Ashore
