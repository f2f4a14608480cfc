// The layout that's being worked on.
import ./examples { Example }
import ./race { Race }

pub var layout = Example.leap.layout()

pub live race = Race(@layout)
