// The lake's log, against which a reader can check anything in the chronicle. It has a
// tab-separated row for each waking hour of each grower.
import ./contest { Round }

pub const heading = "season\tday\thour\tsky\tgrower\tdeed\tpatch\tdepth\tabove\tcaught\n"

pub fn rows(round: Round) -> Text {
  var text = ""
  for lane, diary in round.season.diaries {
    name = round.growers[lane].name
    for entry in diary.entries {
      deed = match entry.deed {
        :asleep => continue
        :mending => "mending\t-\t-\t-"
        :hurt(mishap, patch) => "{mishap.name}\t{patch.title}\t-\t-"
        :basked(basking) => "basked\t{basking.patch.title}\t{basking.depth.name}\t{basking.above}"
      }

      sky = round.season.skies[entry.day - 1].name
      text.add(
        "{round.number}\t{entry.day}\t{entry.hour}\t{sky}\t{name}\t{deed}\t{entry.caught()}\n"
      )
    }
  }

  text
}
