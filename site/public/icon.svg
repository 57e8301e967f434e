<svg xmlns="http://www.w3.org/2000/svg" viewBox="0 0 32 32">
  <rect x="11" y="3" width="10" height="26" rx="3" fill="#f5b301" transform="rotate(-32 16 25)"/>
  <rect x="11" y="3" width="10" height="26" rx="3" fill="#e5397a" opacity=".85"/>
  <rect x="11" y="3" width="10" height="26" rx="3" fill="#5b4bdb" opacity=".85" transform="rotate(32 16 25)"/>
</svg>
