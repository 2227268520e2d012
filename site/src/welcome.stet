// What a visitor sees: how the lottery works, and the way in.
import ./panorama { Panorama }
import ./sign_in { SignInForm }

pub view Welcome() {
  <main class="flow">
    <Panorama>
      <h1>"Hut to Hut"</h1>
      <p>"The lottery for mountain bunks that awards whole trips."</p>
    </Panorama>
    <div class="columns">
      <SignInForm/>
      <ol class="wide">
        <li>
          <h2>"Rank a few trips"</h2>
          <p>"Say how many of you there are, and list your routes and dates, best first."</p>
        </li>
        <li>
          <h2>"The order is drawn, once"</h2>
          <p>"Each party in turn gets its best trip that still fits: every night, for everyone."</p>
        </li>
        <li>
          <h2>"Declined bunks are passed on"</h2>
          <p>"If you miss out, you keep your place, and we email you when a trip comes free."</p>
        </li>
      </ol>
    </div>
  </main>
}
