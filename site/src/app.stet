import ./stage/stage { Stage }

view Page() {
  <main><Stage/></main>
}
