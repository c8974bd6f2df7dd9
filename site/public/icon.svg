<svg xmlns="http://www.w3.org/2000/svg" viewBox="-22 -22 44 44"><circle r="22" fill="#b9501f"/><path transform="rotate(-35)" fill="#fffdf4" d="M-8 -4 H8 A5.5 5.5 0 1 1 15 0 A5.5 5.5 0 1 1 8 4 H-8 A5.5 5.5 0 1 1 -15 0 A5.5 5.5 0 1 1 -8 -4"/></svg>
