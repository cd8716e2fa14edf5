.invitation { width: 100%; max-width: 32rem; margin: 2rem auto; padding: 2.5rem 1.5rem; align-items: center; justify-items: center; border-top: 0.4rem solid var(--primary); text-align: center }
