// What the person has chosen to look at, and all that follows from it.
import ./chart { chart_of }
import ./flock { birds_of }
import ./sample { sample_journal }
import ./season { Share }
import ./spiral { Spiral }

live shown = sample_journal()

pub var share: Share = 80

pub live birds = birds_of(@shown, @shown.species(), @share)

live years = @shown.days.keys().map(date => date.year)
live turns = Spiral { first_year: @years.min() else 0, last_year: @years.max() else 0 }
pub live drawn = chart_of(@shown, @birds, @turns)

pub fn set_share(share: Share) { @share = share }
