// A form that asks for a link by email, and the form that a reset link or an invitation opens.
import browser { window }
import router
import ../../src/reset
import ./layout { Field, VisitorLayout }

view ForgotPassword() at "/forgot-password" in VisitorLayout {
  var is_sent = false

  <title>"Forgot your password?"</title>
  <h1>"Forgot your password?"</h1>
  <form
    class="card"
    on.submit={
      @is_sent = false
      await Server.reset.send_link(form)
      @is_sent = true
    }
  >
    <Field label="Email" name="email" type="email" required autocomplete="email" autofocus/>
    <button class="primary">"Send a link"</button>
    <p role="status">
      if @is_sent {
        "If that address has an account, a link is on its way. We send at most one every ten minutes. If your invitation has expired, ask to be invited again."
      }
    </p>
    <a href="/">"Back"</a>
  </form>
}

// The mailed link is /reset#CODE. Opening a second one in the same tab changes only the code.
view ChoosePassword() at "/reset" in VisitorLayout {
  var used_code: Text? = none

  // A page's calls go by whoever was signed in when it loaded, so it takes a new one to tell who is
  // here now. A browser that can store nothing has no drafts to lose.
  fn go_to_sign_in(code: Text) {
    if Storage.set(:tab, used_code_key, code) {
      window.location.assign("/reset/done")
    } else {
      Server.sign_out("/")
    }
  }

  <title>"Choose a password"</title>
  <h1>"Choose a password"</h1>
  if @used_code is some(code) and router.fragment().is_empty() {
    <p role="status">"Your password has been set."</p>
    <button class="primary" autofocus on.click={go_to_sign_in(code)}>"Sign in with it"</button>
  } else {
    <form
      class="card"
      on.submit={
        code = router.fragment()
        await Server.reset.set_password(code, form)
        @used_code = code
        router.replace("/reset")
      }
    >
      <Field label="Password" name="password" type="password" required autocomplete="new-password"/>
      <button class="primary">"Set password"</button>
      <a href="/forgot-password">"Get a new link"</a>
    </form>
  }
}

// The code isn't passed in the address, or a link from anyone could sign its reader out.
const used_code_key = "used-code"

// A sign-out erases drafts, so it's only for someone other than the person who set the password.
view AfterReset() at "/reset/done" in VisitorLayout {
  task make_way {
    code = Storage.get(:tab, used_code_key) else return router.replace("/")
    is_other = await Server.reset.is_other_signed_in(code)
    _ = Storage.set(:tab, used_code_key, none)
    if is_other { Server.sign_out("/") } else { router.replace("/") }
  }

  <p role="status">"One moment…"</p>
}
