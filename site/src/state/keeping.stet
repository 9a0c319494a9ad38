// Keeps the study in the browser's storage.
import storage
import ../rules/example
import ../rules/study { Study }

const storage_key = "study"

// `on.outside_change` is raised when another tab saves, or when a crash's last saves come back.
pub helper kept_study(on.outside_change) {
  // A browser that's killed can lose a minute of what's in the usual area, but not of :unsent.
  // Earlier versions of the page saved in the usual one, so a study that's there stands in until
  // it's changed.
  live inherited =
    storage.slot(storage_key, example.begun(), on.outside_change: on.outside_change())

  live latest = storage.slot(
    storage_key,
    @inherited.value,
    area: :unsent,
    on.outside_change: on.outside_change(),
  )

  pub live value = @latest.value

  pub live is_unreadable =
    @latest.is_unreadable or (@latest.found is none and @inherited.is_unreadable)

  pub fn set(new: Study) { @latest.set(new) }
}

// What the browser has kept, whether or not it can be read as a study.
pub fn kept_text() -> Text? {
  Storage.get(:unsent, storage_key) else Storage.get(:local, storage_key)
}
