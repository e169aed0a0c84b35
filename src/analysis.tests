// Runs the whole analysis for a test, with the default windows.
import ./episodes { Episode }
import ./evidence { Evidence }
import ./messages { Message }
import ./stories { story }
import ./windows { Windows }

pub fn analyze(logged: [Message], skew: Duration = windows.defaults.skew) -> List<Episode> {
  episodes.build(Evidence(logged, Windows { ..windows.defaults, skew }))
}

pub fn episodes_of(text: Str, skew: Duration = windows.defaults.skew) -> List<Episode> {
  analyze(story(text), skew)
}

// An episode's cells and outcome, as in "A>B too_early".
pub fn label(episode: Episode) -> Text {
  "{episode.from else "?"}>{episode.to else "?"} {episode.outcome}"
}

// The labels of a story's episodes, from the earliest.
pub fn judged(text: Str, skew: Duration = windows.defaults.skew) -> Text {
  episodes_of(text, skew).map(label).join("; ")
}
