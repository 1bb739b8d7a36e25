// The link that the scripts share. Each step that's added to it takes four letters.

// The row of Berg's Violin Concerto: G B♭ D F♯ A C, E A♭ B C♯ E♭ F.
export const berg = "/#7a269048b135"
