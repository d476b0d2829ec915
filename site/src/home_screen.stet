// Sends each person on to their first screen, once they have one.
import icons { Icon }
import router
import ../../src/account
import ./layout { Shell }

view HomeScreen() at "/" in Shell {
  live me = await Server.account.me()
  live is_waiting = @me.role is :customer and @me.company is none

  task move_on {
    run while not @is_waiting

    router.replace(if @me.role is :customer { "/requests" } else { "/desk" })
  }

  if @is_waiting {
    <div class="empty">
      <Icon name={icons.building_2}/>
      <h1>"Nearly there, {@me.name}"</h1>
      <p>
        "We couldn't tell your company from your email address, so a product manager will place you. This page moves on as soon as they have."
      </p>
    </div>
  }
}
