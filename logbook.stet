// A file system that keeps working with no link, and later replays its changes ashore.

pub module

import ./core/contents
import ./core/log
import ./core/operation
import ./core/ship
import ./core/shore
import ./core/volume

pub type Backlog = log.Backlog
pub type Contents = contents.Contents
pub type Item = volume.Item
pub type Kind = volume.Kind
pub type Operation = operation.Operation
pub type PathError = volume.PathError
pub type PathProblem = volume.PathProblem
pub type Ship = ship.Ship
pub type Shore = shore.Shore
pub type Volume = volume.Volume
