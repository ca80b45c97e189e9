<svg xmlns="http://www.w3.org/2000/svg" viewBox="-34 -38 68 68">
  <path fill="#f4a24c" d="M-27-4Q-31-24-25-33Q-14-30-8-21H8Q14-30 25-33Q31-24 27-4Z"/>
  <ellipse fill="#f4a24c" rx="29" ry="23"/>
  <ellipse fill="#fff1d9" cy="11" rx="13" ry="10"/>
  <ellipse fill="#352a45" cx="-12" cy="-2" rx="4" ry="6"/>
  <ellipse fill="#352a45" cx="12" cy="-2" rx="4" ry="6"/>
  <path fill="#f08a94" d="M-4 4h8l-4 6Z"/>
</svg>
