<svg xmlns="http://www.w3.org/2000/svg" viewBox="0 0 64 64">
  <path fill="#4fb56f" d="M32 20Q18 10 32 0Q46 10 32 20Z"/>
  <path fill="#8f4a2b" d="M10 27A22 11 0 0 1 54 27ZM1 33H63V40H1Z"/>
  <path fill="#d9803f" d="M9 28H55V50A23 12 0 0 1 9 50Z"/>
  <path fill="#ffdf8a" d="M6 25H58V30H6Z"/>
</svg>
