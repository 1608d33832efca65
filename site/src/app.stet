import ./stage { Stage }

view Page() {
  <main>
    <header>
      <hgroup>
        <h1>"Dishes Afloat"</h1>
        <p>"They'll get done. Just not yet."</p>
      </hgroup>
    </header>
    <Stage/>
  </main>
}
