// The rows that `top` and `results` show.
import ./player { Name }

pub const leaders_shown = 10

// Places count from 1, and equal totals share one.
pub data Standing { place: Int, name: Name, total: Int }

// `own` is the asker's standing, if they have one and aren't listed.
pub data Leaders { listed: List<Standing>, own: Standing? }

pub fn Leaders.new(listed: [Standing], asker: Standing?) -> Leaders {
  is_listed = listed.any(leader => leader.name == asker?.name)
  Leaders { listed, own: if is_listed { none } else { asker } }
}
