// The page names its device's time zone wherever the server has to know when a day begins.
import tzdata
import zone { Zone }

// A device may have a zone that's newer than this server. UTC's days are better than none then.
pub fn named(name: Str) -> Zone { tzdata.load(name) else Zone.new_utc() }
