// All that the daemon knows, and every way that it can change. Nothing here touches the system.
import json { Json }
import ./labels { Paper }

pub type Spool { pub readonly paper: Paper? = none }

pub Spool is Json { is_saved = true }

pub fn Spool.new() -> Spool { Spool {} }

pub fn Spool.load(edit self, paper: Paper) { @paper = paper }
