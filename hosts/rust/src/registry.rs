//! A stand-in for a real registry, read from text. sample.txt shows the format.
use crate::Result;
use std::collections::HashMap;
use stet_holdings::{Answer, Holding, Party, Register};

pub struct Registry(HashMap<String, Answer>);

impl Registry {
    pub fn parse(text: &str) -> Result<Registry> {
        let mut registry = Registry(HashMap::new());
        let mut company = "";
        for (index, line) in text.lines().enumerate() {
            let words: Vec<&str> = line.split_whitespace().collect();
            if let ["register" | "ownerless", id, ..] = words[..] {
                company = id;
            }
            registry.add(company, &words).map_err(|why| format!("line {}: {why}", index + 1))?;
        }
        Ok(registry)
    }

    pub fn look_up(&self, company: &str) -> Answer {
        self.0.get(company).cloned().unwrap_or(Answer::Unavailable)
    }

    fn add(&mut self, company: &str, words: &[&str]) -> Result<()> {
        match *words {
            [] => Ok(()),
            [first, ..] if first.starts_with('#') => Ok(()),
            ["ownerless", _] => self.add_company(company, Answer::Ownerless),
            ["register", _, issued] => {
                let register = Register { issued: issued.parse()?, holdings: vec![] };
                self.add_company(company, Answer::Register(register))
            }
            ["person", id, shares] => self.add_holding(company, Party::Person(id.into()), shares),
            ["company", id, shares] => self.add_holding(company, Party::Company(id.into()), shares),
            _ => Err("expected a register, an ownerless company or a holding".into()),
        }
    }

    fn add_company(&mut self, company: &str, answer: Answer) -> Result<()> {
        match self.0.insert(company.into(), answer) {
            Some(_) => Err(format!("{company} has two entries").into()),
            None => Ok(()),
        }
    }

    fn add_holding(&mut self, company: &str, holder: Party, shares: &str) -> Result<()> {
        let Some(Answer::Register(register)) = self.0.get_mut(company) else {
            return Err("a holding has to follow a register".into());
        };
        register.holdings.push(Holding { holder, shares: shares.parse()? });
        Ok(())
    }
}

#[test]
fn a_bad_line_is_named() {
    let error = |text| Registry::parse(text).err().unwrap().to_string();
    assert_eq!(error("ownerless A\nperson Ann 1"), "line 2: a holding has to follow a register");
    assert_eq!(error("register A 1\n\nownerless A"), "line 3: A has two entries");
    assert_eq!(error("register A ten"), "line 1: invalid digit found in string");
}
