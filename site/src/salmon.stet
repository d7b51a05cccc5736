// The icon set's only fish is a goldfish. This one is drawn in the color of the text around it.
pub view Salmon(...svg) {
  <svg viewBox="0 0 64 28" fill="currentColor" aria-hidden="true" ...>
    <path
      fill-rule="evenodd"
      d="M1 5 12 11.5C22 10 30 5.5 42 6c9 .3 17 4 21 8l-6 1 5 1c-5 4-12 6-21 6-11 0-20-4-29-5.5L1 23l3-9Zm53 5a1.3 1.3 0 1 0 .01 0ZM48 9q-4 5 0 10-2-5 0-10Z"
    />
    <path d="m32 8-2-7q7 1 11 6ZM18 11l-1-3.5 5 2.5ZM19 17l-2 6 9-4ZM32 20l-2 6 8-5ZM45 21l-3 6 9-7Z"/>
  </svg>
}
