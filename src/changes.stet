// Who has to change costume in a hurry, between two tracks that play one after the other.
import ./cast { Cast }
import ./costumes
import ./entries { Name, is_named }
import ./lineup { Lineup }

pub data QuickChange { dancers: List<Name>, is_everyone: Bool }

// Whether a dancer on the roster may have to change. The page and her sheet both answer to this.
pub spec fn has_to_change(dancer: Size, first: Cast, second: Cast) -> Bool {
  first.lineup.has(dancer)
    and second.lineup.has(dancer)
    and not costumes.keeps_costume(first.outfit, second.outfit)
}

// The same for a dancer who's only known by her name.
pub spec fn has_to_change_by_name(key: Text, first: Cast, second: Cast) -> Bool {
  first.lineup.includes(key)
    and second.lineup.includes(key)
    and not costumes.keeps_costume(first.outfit, second.outfit)
}

// `team` are the roster's dancers, if there is one.
pub fn quick_change(first: Cast, second: Cast, team: [Name]) -> QuickChange? {
  claim result is none or not costumes.keeps_costume(first.outfit, second.outfit)

  // Without a roster, exactly those dancers are flagged, each as one of the two tracks spells the
  // name.
  claim if first.lineup.has_no_roster() and second.lineup.has_no_roster() {
    every key: Text {
      is_flagged = result is some(change) and (change.is_everyone or is_named(change.dancers, key))
      is_flagged == has_to_change_by_name(key, first, second)
    }
  }

  claim if first.lineup.has_no_roster() and result is some(change) {
    every dancer in change.dancers {
      first.lineup.by_name.has(dancer) or second.lineup.by_name.has(dancer)
    }
  }

  if costumes.has_same_costume(first.outfit, second.outfit) { return none }
  in_both(team, first.lineup, second.lineup)
}

// Returns those who are in both tracks. `dancers` are the roster's.
fn in_both(dancers: [Name], first: Lineup, second: Lineup) -> QuickChange? {
  claim every dancer, name in dancers {
    if first.has(dancer) and second.has(dancer) {
      result is some(change) and (change.is_everyone or change.dancers.has(name))
    }
  }

  // Any other name is flagged like one of those, and everyone includes it.
  claim every name in first.by_name + second.by_name {
    if first.includes(name.key) and second.includes(name.key) {
      result is some(change) and (change.is_everyone or is_named(change.dancers, name.key))
    }
  }

  // Nobody else is named, and it only says "everyone" if nobody is left out.
  claim if result is some(change) {
    every name in change.dancers {
      (first.includes(name.key)
          and second.includes(name.key)
          and (first.by_name + second.by_name).has(name))
        or any dancer, own in dancers { own == name and first.has(dancer) and second.has(dancer) }
    }
  }

  claim if result is some(change) and change.is_everyone {
    first.is_everyone()
      and second.is_everyone()
      and not first.is_in.has(false)
      and not second.is_in.has(false)
  }

  var names = List<Name>()
  for dancer, name in dancers {
    if first.has(dancer) and second.has(dancer) { names.push(name) }
  }

  if first.is_whole_team() and second.is_whole_team() {
    return QuickChange { dancers: [], is_everyone: true }
  }

  names += by_name_in_both(first, second)
  if names.is_empty() { none } else { QuickChange { dancers: names, is_everyone: false } }
}

// They're spelled and ordered as in the second track, unless that's everyone.
fn by_name_in_both(first: Lineup, second: Lineup) -> List<Name> {
  in_first = Set.of(first.by_name.map(name => name.key[..]))
  if not second.is_everyone() {
    return second.by_name.filter(name => first.is_everyone() or in_first.has(name.key))
  }

  first.by_name + second.by_name.filter(name => first.is_everyone() and not in_first.has(name.key))
}
