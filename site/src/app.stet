import ./art/grocery { Grocery }
import ./groceries { Kind }

view Page() {
  <main>
    for kind in Kind.all {
      <svg
        viewBox="-48 -104 96 108"
        width="125"
        role="img"
        aria-label={kind.label}
        style.background-color="#eef6f4"
      >
        <Grocery kind={kind}/>
      </svg>
    }
  </main>
}
