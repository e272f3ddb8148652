// The page, which has the screens that are imported here.
import calls { CallError }
import ./account_screen
import ./all_sheets_screen
import ./board_screen
import ./hand_in_screen
import ./inbox_screen
import ./layout { Layout }
import ./people_screen
import ./reset_screens
import ./settings_screens
import ./sheet_screens
import ./sign_in { Welcome }
import ./silo_screen

// This takes a screen's place if there's no such address, or if a query that the screen awaits is
// refused.
view ErrorPage(error: CallError) at else in Layout {
  // If a session has just ended, the layout is already offering a sign-in.
  if error.kind is :signed_out and not Server.session_ended {
    <Welcome/>
  } else {
    <main class="flow narrow">
      <h1>{error.message}</h1>
      <a href="/">"Go to the silos"</a>
    </main>
  }
}
