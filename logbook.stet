// A file system that keeps working with no link, and later replays its changes ashore.

pub module

import ./core/contents

pub type Contents = contents.Contents
