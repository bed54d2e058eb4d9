// What the rules imply for every valid plan, in the forms that the refusals rely on. Nothing here
// runs.
import ../music { Choir, Phrase, Plan }
import ../rules { breathes_in, is_resting, keeps_the_rules, voices }

pub spec fn is_silent(choir: Choir, plan: Plan, singer: Int, moment: Int) -> Bool {
  0 <= singer < min(choir.singers.size, plan.breaths.size)
    and breathes_in(choir.singers[singer], plan.breaths[singer], moment, moment + 1)
}

// How many of a part's singers may be silent at once.
pub spec fn spare_voices(choir: Choir, part: Size) -> Int {
  require part < choir.parts.size

  choir.members_among(part, choir.singers.size).size - choir.parts[part].minimum
}

pub proof fn only_spare_voices_are_silent(
  choir: Choir,
  phrase: Phrase,
  plan: Plan,
  part: Size,
  moment: Int,
) {
  require keeps_the_rules(choir, phrase, plan), part < choir.parts.size
  require 0 <= moment < phrase.length, not is_resting(phrase, part, moment)
  claim choir.members_among(part, choir.singers.size)
      .count(member => is_silent(choir, plan, member, moment))
    <= spare_voices(choir, part)

  each_member_sings_or_is_silent(choir, plan, part, moment, choir.singers.size)
}

proof fn each_member_sings_or_is_silent(
  choir: Choir,
  plan: Plan,
  part: Int,
  moment: Int,
  count: Int,
) {
  require plan.breaths.size == choir.singers.size
  claim voices(choir, plan, part, moment, count)
      + choir.members_among(part, count).count(member => is_silent(choir, plan, member, moment))
    == choir.members_among(part, count).size
}
