// Keeps the shop's own files, such as .htaccess, which no record will ever name.
//
// The survey knows nothing of the patterns. A file that matches still counts in judging its family
// and its folder, and is only taken out afterward, so keeping it can't make an orphan of another.
import ./families { Family }
import ./naming
import ./pattern { Pattern }
import ./survey { Survey }
import ./trace { Keep }
import ./tree { File, Unreadable }

// One use of --keep. `typed` is the pattern as the command line has it.
pub data KeepRule { typed: Text, pattern: Pattern }

pub data BadKeepRule { typed: Text, message: Text }

pub fn parse(patterns: [Text]) -> List<KeepRule> {
  claim if succeeds { result.map(rule => rule.typed) == patterns }

  patterns.map(typed => KeepRule { typed, pattern: parse_pattern(typed) })
}

fn parse_pattern(typed: Str) -> Pattern {
  if naming.runs_on(typed.trim()) {
    fail BadKeepRule {
      typed,
      message: "a pattern is one side of a rule, with no ->, comment or second line",
    }
  }

  Pattern.parse(typed.trim()) catch e { fail BadKeepRule { typed, message: "{e.message}" } }
}

// Takes the files that match out of their families, and keeps them.
pub fn protect(take found: Survey, rules: [KeepRule]) -> Survey {
  claim every family in result.families { has_no_match(family, rules) }
  claim comes_from(result, old found)
  claim if survey.leaves_none_out(old found) { survey.leaves_none_out(result) }
  claim if survey.has_only_refusals(old found) { survey.has_only_refusals(result) }

  if rules.is_empty() { return found }

  for at, file in found.listing.files {
    invariant every done in 0..at {
      if is_protected(found.listing.files[done].path, rules) { found.keeps[done] is not none }
    }

    if found.keeps[at] is none
        and rules.first_where(rule => rule.pattern.matches(file.path)) is some(rule) {
      found.keeps[at] = Keep.protected(rule.typed)
    }
  }

  var left = List<Family>()
  for at, family in found.families {
    invariant every whole in found.families[..at] {
      every member in whole.members {
        is_protected(member.file.path, rules) or any rest in left { rest.members.has(member) }
      }
    }

    rest = without_protected(family, rules, edit found.listing.unreadable)
    if not rest.members.is_empty() { left.push(rest) }
  }

  found.families = left
  found
}

// No pattern spells a member's path, whatever values its placeholders take.
pub spec fn has_no_match(family: Family, rules: [KeepRule]) -> Bool {
  every member in family.members {
    every rule in rules {
      every values: List<[u8]> { not rule.pattern.spells(values, member.file.path) }
    }
  }
}

// Each record and each file that was kept has the same verdict, and each family that's left is
// whole.
pub spec fn comes_from(found: Survey, plain: Survey) -> Bool {
  found.verdicts == plain.verdicts
    and found.listing.files == plain.listing.files
    and found.keeps.size == plain.keeps.size
    and (every at in 0..plain.keeps.size {
      plain.keeps[at] is none or found.keeps[at] == plain.keeps[at]
    })
    and every family in found.families { plain.families.has(family) }
}

spec fn is_part_of(family: Family, whole: Family) -> Bool {
  family.verdict == whole.verdict and every member in family.members { whole.members.has(member) }
}

// The verdict stays, even if its reason was a protected member. `unreadable` gets each of those
// that couldn't be looked at again, since the family's line will no longer say so.
fn without_protected(
  family: Family,
  rules: [KeepRule],
  edit unreadable: List<Unreadable>,
) -> Family {
  claim is_part_of(result, family) and has_no_match(result, rules)
  claim every member in family.members {
    is_protected(member.file.path, rules) or result.members.has(member)
  }

  claim every failure in unreadable {
    (old unreadable).has(failure)
      or any member in family.members { member.last_look == :unreadable(failure.error) }
  }

  var rest = Family { verdict: family.verdict, members: [], doubts: [] }
  for at, member in family.members {
    if not is_protected(member.file.path, rules) {
      rest.members.push(member)
      rest.doubts.push(family.doubts[at])
    } else if member.last_look is :unreadable(error) {
      unreadable.push(Unreadable { path: member.file.path, error })
    }
  }

  rest
}

pub fn is_protected(path: Str, rules: [KeepRule]) -> Bool {
  rules.any(rule => rule.pattern.matches(path))
}

// Returns the patterns that match none of the files, whatever keeps those.
pub fn unmatched(rules: [KeepRule], files: [File]) -> List<Text> {
  rules
    .filter(rule => not files.any(file => rule.pattern.matches(file.path)))
    .map(rule => rule.typed)
}
