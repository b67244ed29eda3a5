// What the Inquiry has on each cook. None of it adds any food to the table.
import ../rules/families { Family }

pub data Dossier {
  // Why she's suspected, and what that turns out to be.
  lead: Str,
  explanation: Str,
  // A line for when she's cleared in passing.
  dismissal: Str,
  // What she says at her window.
  statement: Str,
}

pub fn dossier(family: Family) -> Dossier {
  match family {
    :haddad => Dossier {
      lead: "Bought twenty kilos of rice on Tuesday, and asked the grocer not to mention it.",
      explanation: "The rice was left on other people’s doorsteps.",
      dismissal: "is hurt not to have been suspected sooner.",
      statement: "Have you eaten?",
    }
    :yilmaz => Dossier {
      lead: "Left her chair eleven times, and was never seen to sit back down in it.",
      explanation: "She had given the chair away, to eleven different people.",
      dismissal: "has made the Inquiry some tea.",
      statement: "Sit, sit. Take mine.",
    }
    :brennan => Dossier {
      lead: "Goes to Mass on Sundays, yet knew the time of sunset to the second.",
      explanation: "She has fasted all month, to keep next door company.",
      dismissal: "says she only came to help with the chairs.",
      statement: "You’ll have a cup.",
    }
    :qureshi => Dossier {
      lead: "Arrived with ninety empty ice-cream tubs, as if she were expecting leftovers.",
      explanation: "She takes them everywhere, in case someone has a long drive home.",
      dismissal: "would have made more than that.",
      statement: "Take some for your mother.",
    }
    :santoso => Dossier {
      lead: "Her kitchen light was on at three in the morning, every night for a week.",
      explanation: "She was ringing the students on the corner, who sleep through suhoor.",
      dismissal: "apologises for any inconvenience her innocence has caused.",
      statement: "You look so tired.",
    }
    :adeyemi => Dossier {
      lead: "Owns a pot so large that it appears on the council’s map.",
      explanation: "It has been on loan to other people’s weddings since June.",
      dismissal: "has seen the pots, and considers them saucepans.",
      statement: "You call that a portion?",
    }
    :benali => Dossier {
      lead: "Was seen pressing something into the hands of fourteen children.",
      explanation: "It was their Eid money. She could not wait, and will pay it again.",
      dismissal: "has put something in the Inquiry’s coat pocket.",
      statement: "Don’t tell your mother.",
    }
    :begic => Dossier {
      lead: "Was floured to the elbow, and claimed to have been gardening.",
      explanation: "She had done the baker’s shift, so that he could meet his new daughter.",
      dismissal: "has measured the Inquiry for a cardigan.",
      statement: "Where is your coat?",
    }
    :karimi => Dossier {
      lead: "Confessed at once, before the Inquiry had said what it was about.",
      explanation: "She did not want anyone else to be put to the trouble.",
      dismissal: "declined to be cleared twice, and accepted the third time.",
      statement: "No, please. I insist.",
    }
    :warsame => Dossier {
      lead: "Keeps a notebook of what everyone on the street likes to eat. It has an index.",
      explanation: "It is for when they are ill. The Inquiry is on page forty.",
      dismissal: "has sent the Inquiry a banana, to have with its findings.",
      statement: "You like cardamom.",
    }
    :rahman => Dossier {
      lead: "Has been making unexplained payments to the butcher, in cash.",
      explanation: "She has been settling other people’s accounts, and blaming his arithmetic.",
      dismissal: "asks whether the Inquiry is eating properly.",
      statement: "Just one more spoon.",
    }
    :osman => Dossier {
      lead: "Was seen at dusk, standing in the main road and stopping a van.",
      explanation: "Nothing was unloaded. She would not let the driver go by without an invitation.",
      dismissal: "has made up the spare bed, in case this takes long.",
      statement: "You’re not leaving?",
    }
  }
}
