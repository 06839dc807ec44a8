// Ways to save and restore a colony, which several files of tests share.
import json
import ./colony { Colony }
import ./saved { Saved }

pub fn save_of(colony: Colony) -> Text { json.encode(Saved.of(colony)) }

// The momentum is all that an older save lacks.
pub fn without_momentum(colony: Colony) -> Text { "{save_of(colony).cut_text(`,"momentum"`).0}}" }

pub fn restored(saved: Saved) -> Colony { saved.restore() else panic("it wasn't restored") }
pub fn opened(text: Str) -> Colony { restored(json.decode<Saved>(text)) }
pub fn reloaded(colony: Colony) -> Colony { opened(save_of(colony)) }
