// Keeps the shop's own files, such as .htaccess, which no record will ever name, and all that the
// rules join to them.
//
// The survey knows nothing of the patterns. A protected family still counts in judging its folder,
// and is only taken out afterward, so keeping it can't make an orphan of another.
import ./families { Family }
import ./naming
import ./pattern { Pattern }
import ./survey { Survey }
import ./trace { Keep }
import ./tree { File, Unreadable }

// One use of --keep. `typed` is the pattern as the command line has it.
pub data KeepRule { typed: Text, pattern: Pattern }

pub data BadKeepRule { typed: Text, message: Text }

pub fn parse(patterns: [Text]) -> List<KeepRule> {
  claim if succeeds { result.map(rule => rule.typed) == patterns }

  patterns.map(typed => KeepRule { typed, pattern: parse_pattern(typed) })
}

fn parse_pattern(typed: Str) -> Pattern {
  if naming.runs_on(typed.trim()) {
    fail BadKeepRule {
      typed,
      message: "a pattern is one side of a rule, with no ->, comment or second line",
    }
  }

  Pattern.parse(typed.trim()) catch e { fail BadKeepRule { typed, message: "{e.message}" } }
}

// Keeps each cluster that has a match, and takes out its families.
pub fn protect(take found: Survey, rules: [KeepRule]) -> Survey {
  proved require survey.keeps_families_in_clusters(found)
  claim every family in result.families { has_no_match(family, rules) }
  claim comes_from(result, old found)
  claim if survey.leaves_none_out(old found) { survey.leaves_none_out(result) }
  claim if survey.has_only_refusals(old found) { survey.has_only_refusals(result) }

  if rules.is_empty() { return found }

  patterns = first_patterns(found.listing.files, found.clusters, rules)
  for at, file in found.listing.files {
    invariant every done in 0..at {
      if patterns.has(found.clusters[done]) { found.keeps[done] is not none }
    }

    if found.keeps[at] is none and patterns.get(found.clusters[at]) is some(of_cluster) {
      own = rules.first_where(rule => rule.pattern.matches(file.path))
      found.keeps[at] = Keep.protected(own?.typed else of_cluster)
    }
  }

  var left = List<Family>()
  for at, family in found.families {
    invariant every done in found.families[..at] { patterns.has(done.cluster) or left.has(done) }

    if patterns.has(family.cluster) {
      found.listing.unreadable.append(unreadable_members(family))
    } else {
      left.push(family)
    }
  }

  found.families = left
  found
}

// For each cluster that has a match, returns the first pattern that matches any of its files.
pub fn first_patterns(files: [File], clusters: [Size], rules: [KeepRule]) -> Map<Size, Text> {
  require clusters.size == files.size
  claim every at in 0..files.size { result.has(clusters[at]) or fits_none(files[at].path, rules) }

  var patterns = Map<Size, Text>()
  for done, rule in rules {
    for at, file in files {
      invariant every other in 0..files.size {
        patterns.has(clusters[other]) or fits_none(files[other].path, rules[..done])
      }

      invariant every other in 0..at {
        patterns.has(clusters[other]) or fits_none(files[other].path, rules[..done + 1])
      }

      if rule.pattern.matches(file.path) { _ = patterns.get_or_insert(clusters[at], rule.typed) }
    }
  }

  patterns
}

// A protected family has no line to say that a member couldn't be looked at again.
fn unreadable_members(family: Family) -> List<Unreadable> {
  family.members.filter_map(member => {
    :unreadable(error) = member.last_look else return none
    Unreadable { path: member.file.path, error }
  })
}

pub spec fn has_no_match(family: Family, rules: [KeepRule]) -> Bool {
  every member in family.members { fits_none(member.file.path, rules) }
}

// No pattern spells the path, whatever values its placeholders take.
spec fn fits_none(path: Str, rules: [KeepRule]) -> Bool {
  every rule in rules {
    every values: List<[u8]> { not rule.pattern.spells(values, path) }
  }
}

// Each record and each file that was kept has the same verdict, and each family that's left is
// whole.
pub spec fn comes_from(found: Survey, plain: Survey) -> Bool {
  found.verdicts == plain.verdicts
    and found.listing.files == plain.listing.files
    and found.keeps.size == plain.keeps.size
    and (every at in 0..plain.keeps.size {
      plain.keeps[at] is none or found.keeps[at] == plain.keeps[at]
    })
    and every family in found.families { plain.families.has(family) }
}

pub fn is_protected(path: Str, rules: [KeepRule]) -> Bool {
  rules.any(rule => rule.pattern.matches(path))
}

// Returns the patterns that match none of the files, whatever keeps those.
pub fn unmatched(rules: [KeepRule], files: [File]) -> List<Text> {
  rules
    .filter(rule => not files.any(file => rule.pattern.matches(file.path)))
    .map(rule => rule.typed)
}
