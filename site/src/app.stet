import ./store
import ./views/marani { Marani }
import ./views/vessel_art { VesselShapes }

view Page() {
  <div class="page">
    <header class="masthead">
      <hgroup>
        <h1>"Marani " <span lang="ka">"მარანი"</span></h1>
        <p>"The family’s qvevri cellar board"</p>
      </hgroup>
    </header>
    <main>
      <Marani cellar={store.cellar}/>
    </main>
    <VesselShapes/>
  </div>
}
