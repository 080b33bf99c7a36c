<style>
  * { box-sizing: border-box; }
  body { max-width: 56rem; margin: 0 auto; padding: 1.5rem; font: 1rem/1.5 system-ui, sans-serif; color: #22252b; background: #faf9f6; overflow-wrap: break-word; }
  header a { color: #666b75; font-weight: 600; text-decoration: none; }
  h2 { margin: 2.5rem 0 .5rem; font-size: 1.2rem; }
  a { color: #2f4fb5; }
  li { margin: .4rem 0; }
  label { display: block; margin: 1rem 0; }
  input, textarea { display: block; width: 100%; padding: .5rem; font: inherit; border: 1px solid #c5c7cc; border-radius: .4rem; }
  input { max-width: 22rem; }
  button { padding: .55rem 1.2rem; font: inherit; color: white; background: #2f4fb5; border: 0; border-radius: .4rem; cursor: pointer; }
  table { width: 100%; margin: 1rem 0; border-collapse: collapse; background: white; }
  th, td { padding: .55rem .7rem; text-align: left; border-bottom: 1px solid #e6e5e0; }
  td form { display: flex; gap: .4rem; }
  td input { min-width: 6rem; }
  td button { white-space: nowrap; }
  th, .note { color: #666b75; font-size: .875rem; }
  .notice { padding: .55rem .7rem; background: #fdf3d1; border-radius: .4rem; }
  meter { width: 6rem; margin-right: .4rem; }
  q { white-space: pre-wrap; }
  .pair { display: grid; grid-template-columns: repeat(2, minmax(0, 1fr)); gap: 1rem; }
  .pair a { padding: 3rem 1rem; font-size: 1.3rem; text-align: center; background: white; border: 1px solid #e6e5e0; border-radius: .6rem; }
</style>
