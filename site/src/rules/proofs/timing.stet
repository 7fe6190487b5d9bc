// Lemmas about where each letter's beats are among all the beats.
part of timing

proof fn group_size(group: [Letter], opening: Pause) {
  claim spelled_group(group, opening).size == signs_in(group)

  if not group.is_empty() { group_size(group[..group.size - 1], opening) }
}

proof fn groups_size(groups: [Group]) {
  claim spelled_groups(groups).size == groups.sum(signs_in)

  if groups.last() is some(group) {
    groups_size(groups[..groups.size - 1])
    group_size(group, if groups.size == 1 { :start } else { :word })
  }
}

proof fn group_is_in_place(groups: [Group], g: Int) {
  require 0 <= g < groups.size

  spec own = spelled_group(groups[g], if g == 0 { :start } else { :word })
  spec later = groups[g + 1..].flat_map(group => spelled_group(group, :word))
  claim spelled_groups(groups) == spelled_groups(groups[..g]) + own + later
}

proof fn letter_is_in_place(group: [Letter], opening: Pause, l: Int) {
  require 0 <= l < group.size

  spec own = spelled_letter(group[l], if l == 0 { opening } else { :letter })
  spec later = group[l + 1..].flat_map(letter => spelled_letter(letter, :letter))
  claim spelled_group(group, opening) == spelled_group(group[..l], opening) + own + later
}
