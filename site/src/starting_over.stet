// A new season takes the place of the old one and its poster, so the player is asked first.
import widgets/dialog
import ./game

// Returns the player's answer.
pub fn ask_to_start_over() -> Bool {
  asked_about = copy game.season
  is_sure = await dialog.confirm(
    "Start a new season?",
    detail: "This season and its poster will be gone. To keep the poster, save it as a picture first.",
    accept: "Start again",
    is_destructive: true,
  )

  // Another tab may have played on, or started over, while the question was open.
  if is_sure and game.season == asked_about { game.start_new_season() }
  is_sure
}
