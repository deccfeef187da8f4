<svg xmlns="http://www.w3.org/2000/svg" viewBox="0 0 24 24"><path d="M4 10Q6 4.5 12 4.5T20 10Q24 12 20 14Q18 19.5 12 19.5T4 14Q0 12 4 10z" transform="rotate(-30 12 12)" fill="#ffd21f" stroke="#2c2a3d" stroke-width="2" stroke-linejoin="round"/></svg>
