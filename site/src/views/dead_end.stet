// Explains a search that found nothing, and offers what would help.
import ../planner/remedy { Remedy }
import ../planning { DeadEnd }
import ../words { in_liters, listed, liters_of_each }

pub view DeadEndNotice(dead_end: DeadEnd) {
  names = listed(dead_end.vessels.map(id => dead_end.cellar.vessels[id].name))

  <p class="alert warning" role="status">
    "No sequence was found. The closest one had no answer for the wine in {names}."
  </p>
  match dead_end.remedies {
    none => <p class="muted">"Looking for what would help…"</p>
    some([]) => <p>
      "Try bottling some wine, freeing a qvevri, adding a vessel or permitting a blend."
    </p>
    some(remedies) => <div class="stack remedies">
      <p>"Any one of these would be enough:"</p>
      for i, remedy in remedies key i { <RemedyLine remedy={remedy} dead_end={dead_end}/> }
    </div>
  }
}

view RemedyLine(remedy: Remedy, dead_end: DeadEnd) {
  match remedy {
    :lower_level(level) => <button on.click={planning.retry_at(level)}>
      "Settle for {level}% full"
    </button>
    :leave_out(wines) => <button on.click={planning.retry_without(wines)}>
      "Leave {listed(wines.map(wine => dead_end.cellar.wines[wine].name))} settling"
    </button>
    :bottle(least) => <button on.click={planning.retry_bottling(least)}>
      "Bottle {liters_of_each(least, dead_end.cellar)}"
    </button>
    :add_jar(size) => <p><strong>"Find one more jar of {in_liters(size)}, and add it."</strong></p>
  }
}
