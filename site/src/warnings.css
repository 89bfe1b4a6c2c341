.caution { margin-top: .6rem; padding: .4rem .6rem; border-radius: 6px; background: #ffd9a0; color: #4a2500; font-size: .9rem; font-weight: 600 }
