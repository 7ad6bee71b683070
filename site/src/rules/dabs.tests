import ../wording { percent }
import ./slow { best_order, count_washes }

test obstacle_to_dab {
  :green, :white, 0.2049 => none
  :green, :white, 0.2051 => some(:covers_too_much)
  :green, :green, 0.01   => some(:colors_the_lines)
}

test "a dye can be dabbed just when the list shows 20% or less" {
  for step in 1..=10_000 {
    share = F64(step) / 10_000.0
    shown = percent(share).replace("under ", "").replace("over ", "").replace("%", "")
    is_small = (shown.to_int() else panic("it's a number")) <= 20
    expect (obstacle_to_dab(:green, :white, share) is none) == is_small
  }
}

type Size64ths = Int where 1 <= it <= 12
type Use = dipped | dabbed | could_be_dabbed(Size64ths)
type FewDyes = List<(Dye, Use)> where it.size <= 5

fn subsets_of(patches: [Patch]) -> List<List<Patch>> {
  first = patches.first() else return [[]]
  rest = subsets_of(patches[1..])
  rest + rest.map(others => [first] + others)
}

// The shares are exact, so two sets that cover as much tie exactly.
fn check_offer(uses: [(Dye, Use)], preferred: [Dye]) {
  var dyes = List<Dye>(), dabs = List<Dye>(), patches = List<Patch>()
  for (dye, use) in uses {
    if dye == :white or dyes.has(dye) { continue }
    dyes.push(dye)
    if use == :dabbed { dabs.push(dye) }
    if use is :could_be_dabbed(size) { patches.push(Patch { dye, share: F64(size) / 64.0 }) }
  }

  offered = dabs_worth_adding(dyes, preferred, dabs, patches)
  chosen = patches.filter(patch => offered.has(patch.dye))
  expect chosen.size == offered.size
  scores = ([chosen] + subsets_of(patches)).map(more => {
    all = dabs + more.map(patch => patch.dye)
    area = more.sum(patch => (patch.share * 64.0).to_int_clamped())
    (count_washes(best_order(dyes, preferred, all), all), more.size, area)
  })

  expect scores[0] == scores.min()
}

test "no other set of dabs is better than the one that's offered" (
  uses: FewDyes,
  preferred: List<Dye>,
) {
  check_offer(uses, preferred)
}

test "the offer is the best for any three or four of the dyes that clash, all of them small" {
  clashing: List<Dye> = [:yellow, :sky, :orange, :pink, :green, :scarlet, :blue, :wine]
  for set in subsets_of(clashing.map(dye => Patch { dye, share: 0.0 })) {
    if set.size is not 3 | 4 { continue }
    uses = set.map(it => (it.dye, Use.could_be_dabbed(1 + Int(it.dye) * 5 % 12)))
    check_offer(uses, [])
    check_offer(uses, [set[2].dye, set[0].dye])
  }
}
