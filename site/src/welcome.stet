// What a visitor sees, at any address, until they sign in.
import ../../share/turns { chair_count }
import ./chair_row { Armchair }
import ./sign_in { SignInForm }

pub view Welcome() {
  <main class="welcome">
    <div class="poster dark">
      <div class="chairs">
        for number in 1..=chair_count { <Armchair number={number}/> }
      </div>
      <h1>"Four Chairs and an Audience"</h1>
      <p>"A written panel discussion, in which everybody gets a turn."</p>
      <ol>
        <li><strong>"Read along."</strong> " Only the four people in the chairs can post."</li>
        <li>
          <strong>"Join the line."</strong>
          " If you haven’t sat yet, you go ahead of those who have."
        </li>
        <li>
          <strong>"Take a chair."</strong>
          " Whoever has sat longest makes way, once they’ve posted twice or had a day."
        </li>
      </ol>
    </div>
    <div class="door"><SignInForm/></div>
  </main>
}
