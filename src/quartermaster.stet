// The quartermaster's standing orders.
import json { Json }

pub data Quartermaster { is_buying: Bool = false, is_drafting: Bool = false }

pub Quartermaster is Json
