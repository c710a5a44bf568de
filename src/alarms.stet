// What the picture raises the alarm about, and how. Each verdict on the ending has its words and
// colors here, so that the code that draws needn't tell them apart.

import markup
import ./colors
import ./softlocks { Verdict }

pub data Notice { words: Html, color: Text }

pub data Alarms {
  color: Text = colors.danger,  // For what's unreachable, and for the legend's red box.
  notice: Notice? = none,       // A line under the heading.
  red_box_meaning: Text?,       // If there's none, the legend doesn't explain outlines.

  // With an ending, a player may not need a way back, so only a softlock makes a box red.
  are_traps_red: Bool = false,
}

const softlock_meaning = "a red box is a softlock: a step into it can lose the game"

pub fn Alarms.new(verdict: Verdict) -> Alarms {
  claim result.color != colors.bypass

  match verdict {
    :no_ending => Alarms { red_box_meaning: none, are_traps_red: true }
    :finishable(_) => Alarms { red_box_meaning: softlock_meaning }
    :unfinishable => Alarms {
      notice: Notice { words: "This game can't be finished.", color: colors.danger },
      red_box_meaning: softlock_meaning,
    }

    // This chart has no red, so that none can be taken for a finding.
    :unchecked => Alarms {
      color: colors.muted,
      notice: Notice {
        words: "The ending was not checked, since there are too many walks.",
        color: colors.bright,
      },
      red_box_meaning: "a red box would mark a softlock, had they been checked",
    }
  }
}
