// Keeps the shop's own files, such as .htaccess, which no record will ever name.
//
// The survey knows nothing of the patterns. A file that matches still counts in judging its family
// and its folder, and is only taken out afterward, so keeping it can't make an orphan of another.
import ./families { Family }
import ./naming
import ./pattern { Pattern }
import ./survey { Survey }
import ./trace { Keep }
import ./tree { File, Unreadable }

// One use of --keep. `typed` is the pattern as the command line has it.
pub data KeepRule { typed: Text, pattern: Pattern }

pub data BadKeepRule { typed: Text, message: Text }

pub fn parse(patterns: [Text]) -> List<KeepRule> {
  patterns.map(typed => KeepRule { typed, pattern: parse_pattern(typed) })
}

fn parse_pattern(typed: Str) -> Pattern {
  if naming.runs_on(typed.trim()) {
    fail BadKeepRule {
      typed,
      message: "a pattern is one side of a rule, with no ->, comment or second line",
    }
  }

  Pattern.parse(typed.trim()) catch e { fail BadKeepRule { typed, message: "{e.message}" } }
}

// Takes the files that match out of their families, and keeps them.
pub fn protect(take found: Survey, rules: [KeepRule]) -> Survey {
  if rules.is_empty() { return found }

  for at, file in found.listing.files {
    if found.keeps[at] is none
        and rules.first_where(rule => rule.pattern.matches(file.path)) is some(rule) {
      found.keeps[at] = Keep.protected(rule.typed)
    }
  }

  var left = List<Family>()
  for family in found.families {
    rest = without_protected(family, rules, edit found.listing.unreadable)
    if not rest.members.is_empty() { left.push(rest) }
  }

  found.families = left
  found
}

// The verdict stays, even if its reason was a protected member. `unreadable` gets each of those
// that couldn't be looked at again, since the family's line will no longer say so.
fn without_protected(
  family: Family,
  rules: [KeepRule],
  edit unreadable: List<Unreadable>,
) -> Family {
  var rest = Family { verdict: family.verdict, members: [], doubts: [] }
  for at, member in family.members {
    if not is_protected(member.file.path, rules) {
      rest.members.push(member)
      rest.doubts.push(family.doubts[at])
    } else if member.last_look is :unreadable(error) {
      unreadable.push(Unreadable { path: member.file.path, error })
    }
  }

  rest
}

pub fn is_protected(path: Str, rules: [KeepRule]) -> Bool {
  rules.any(rule => rule.pattern.matches(path))
}

// Returns the patterns that match none of the files, whatever keeps those.
pub fn unmatched(rules: [KeepRule], files: [File]) -> List<Text> {
  rules
    .filter(rule => not files.any(file => rule.pattern.matches(file.path)))
    .map(rule => rule.typed)
}
