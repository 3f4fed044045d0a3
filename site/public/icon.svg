<svg xmlns="http://www.w3.org/2000/svg" viewBox="-34 -42 72 72"><path transform="rotate(38)" d="M-23 4Q-25-11-16-17Q-17-26-10-28Q-10-36-5-37L0-47L5-38Q11-37 10-30Q17-28 16-19Q25-11 23 4C19 33-19 33-23 4ZM-16-17Q0-12 16-19M-10-28Q0-25 10-30" fill="#ffa47a" stroke="#7d2c17" stroke-width="4" stroke-linejoin="round"/></svg>
