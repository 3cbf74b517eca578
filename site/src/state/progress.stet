// The round that's being played.
import ../rules/cast { Character }
import ../rules/deal { deal }

pub live round = deal(7, 0, Character.all).round
