// An earlier page saved an accepted cut without its `repeats`. Where two cuts quoted the same word,
// it showed only the one nearest the clip's edge, so that's the one that she accepted.
import ../findings { Fault }
import ../flags
import ../parts { Part }
import ../project { Project }
import ../saved { SavedFinding, SavedItem }

// Gives each such cut its `repeats`. `project` has the same story, whatever is accepted in it.
pub fn completed(story: [SavedItem], project: Project) -> List<SavedItem> {
  if not story.any(item => item.accepted.any(is_old_cut)) { return story }
  all = project.parts()
  List.filled_by(story.size, index => SavedItem {
    ..story[index],
    accepted: Set.of(story[index].accepted.keys().map(found => if is_old_cut(found) {
      SavedFinding { ..found, repeats: repeats_of(found.fault, project, all, index) }
    } else {
      found
    })),
  })
}

fn is_old_cut(found: SavedFinding) -> Bool { found.fault.is_cut() and found.repeats is none }

// If another clip completes that sentence just now, it's the cut that the clip would have alone.
fn repeats_of(fault: Fault, project: Project, parts: [Part], index: Size) -> Size {
  fewest_repeats(fault, project, parts, index)
    else fewest_repeats(fault, project, parts[index..index + 1], 0)
    else 0
}

fn fewest_repeats(fault: Fault, project: Project, parts: [Part], index: Size) -> Size? {
  flags.of_part(parts, index)
    .map(flag => findings.of(flag, project, parts, index))
    .filter_map(found => if found.fault == fault { found.repeats } else { none })
    .min()
}
