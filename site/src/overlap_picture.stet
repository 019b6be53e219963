// How much a room's lists overlap, as a share, a verdict and a row of dots.
import locale
import ../../src/gaps { RankedRoom }

pub fn share_text(room: RankedRoom) -> Text {
  locale.percent(F64(room.recalled_by_one) / F64(room.objects))
}

// Each object is a dot, and those that only one person remembered come first.
pub view OverlapPicture(room: RankedRoom) {
  <div class="dots" aria-hidden="true">
    for position in 0..room.objects {
      <span class="dot" class.alone={position < room.recalled_by_one}></span>
    }
  </div>
  <p class="overlap muted">
    "{room.recalled_by_one} of {room.objects.with_noun("object", "objects")} remembered by only one person"
  </p>
}

pub view Verdict(ranked: RankedRoom) {
  if ranked.has_one_list {
    <span class="badge verdict">"Only one list so far"</span>
  } else if ranked.recalled_by_one * 3 >= ranked.objects * 2 {
    <span class="badge verdict warning">"Probably a lot more"</span>
  } else if ranked.recalled_by_one * 3 >= ranked.objects {
    <span class="badge verdict warning">"Probably some more"</span>
  } else {
    <span class="badge verdict success">"Well remembered"</span>
  }
}

// The share is too high for as long as entries for the same thing are left unlinked.
pub view MatchesNote(room: RankedRoom) {
  if room.open_matches > 0 {
    <p class="overlap-note muted">
      "This may fall: {room.open_matches.with_noun("possible match", "possible matches")} for the organizer to check."
    </p>
  }
}

pub view OverlapLegend() {
  <p class="legend row muted">
    <span><span class="dot alone"></span>"One person remembered it"</span>
    <span><span class="dot"></span>"Two or more did"</span>
  </p>
}
